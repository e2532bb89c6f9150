<!doctype html>
<html lang="en">
<head>
  <meta charset="utf-8">
  <meta name="viewport" content="width=device-width, initial-scale=1">
  <title>Plywood for Storm Shutters</title>
  <meta name="description" content="Turn window sizes into labeled plywood panels, cutting diagrams and a shopping list.">
  %SCRIPTS%
  %STYLES%
</head>
<body></body>
</html>
