<!doctype html>
<html lang="en">
<head>
  <meta charset="utf-8">
  <meta name="viewport" content="width=device-width, initial-scale=1">
  <title>The Raindrop Derby</title>
  <meta name="description" content="Flick a drop onto a misted window, and race a friend’s to the sill.">
  %SCRIPTS%
  %STYLES%
</head>
<body></body>
</html>
