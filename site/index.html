<!doctype html>
<html lang="en">
<head>
  <meta charset="utf-8">
  <meta name="viewport" content="width=device-width, initial-scale=1">
  <title>Knock-On Delay Timeline</title>
  <meta name="description" content="Trace each late departure back through planes and crews to the delay that started it.">
  %SCRIPTS%
  %STYLES%
</head>
<body></body>
</html>
