<!doctype html>
<html lang="en">
<head>
  <meta charset="utf-8">
  <meta name="viewport" content="width=device-width, initial-scale=1">
  <title>Five Fingers Between Us</title>
  <meta name="description" content="A platform game in a dusk camel market, where each jump is bargained under a shawl with a partner you never see.">
  %SCRIPTS%
  %STYLES%
</head>
<body></body>
</html>
