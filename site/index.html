<!doctype html>
<html lang="en">
<head>
  <meta charset="utf-8">
  <meta name="viewport" content="width=device-width, initial-scale=1">
  <title>A Nose for Bridges</title>
  <meta name="description" content="A puzzle in a toy theater. Lie until your nose is exactly long enough to be a bridge.">
  <link rel="icon" href="/icon.svg">
  %SCRIPTS%
  %STYLES%
</head>
<body></body>
</html>
