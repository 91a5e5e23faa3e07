<!doctype html>
<html lang="en">
<head>
  <meta charset="utf-8">
  <meta name="viewport" content="width=device-width, initial-scale=1">
  <title>Potato Letter Race</title>
  <meta name="description" content="Rival mosaic potatoes spend their own tiles writing your phrase, then bolt for the cellar keyhole.">
  <link rel="icon" href="/icon.svg">
  %SCRIPTS%
  %STYLES%
</head>
<body></body>
</html>
