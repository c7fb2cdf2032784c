.panorama { position: relative; height: clamp(15rem, 54dvh, 36rem) }
