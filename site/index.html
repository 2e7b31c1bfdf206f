<!doctype html>
<html lang="en">
<head>
  <meta charset="utf-8">
  <meta name="viewport" content="width=device-width, initial-scale=1">
  <title>Thump the Mushroom Logs</title>
  <meta name="description" content="Tend a stack of shiitake logs, and judge by knocks and weight when to startle them into fruiting.">
  %SCRIPTS%
  %STYLES%
</head>
<body></body>
</html>
