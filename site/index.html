<!doctype html>
<html lang="en">
<head>
  <meta charset="utf-8">
  <meta name="viewport" content="width=device-width, initial-scale=1">
  <meta name="description" content="Steer both ends of an enormous turbine blade through twelve villages that are much too small for it.">
  <link rel="icon" href="/icon.svg">
  <title>Long Blade, Small Village</title>
  %SCRIPTS%
  %STYLES%
</head>
<body></body>
</html>
