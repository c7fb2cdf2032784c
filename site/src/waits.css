.shield { position: fixed; inset: 0; touch-action: manipulation }
