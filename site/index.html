<!doctype html>
<html lang="en">
<head>
  <meta charset="utf-8">
  <meta name="viewport" content="width=device-width, initial-scale=1">
  <title>Wet Floor Drain Planner</title>
  <meta name="description" content="Place the drains in a spa floor, and see its slopes, puddles, steps and mortar.">
  %SCRIPTS%
  %STYLES%
</head>
<body></body>
</html>
