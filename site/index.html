<!doctype html>
<html lang="en">
<head>
  <meta charset="utf-8">
  <meta name="viewport" content="width=device-width, initial-scale=1">
  <meta name="description" content="A one-button game about a mushroom, one night of water and the wind.">
  <meta name="theme-color" content="#100d12">
  <link rel="icon" href="/icon.svg">
  <title>When to Open the Parasol</title>
  %SCRIPTS%
  %STYLES%
</head>
<body></body>
</html>
