<!doctype html>
<html lang="en">
<head>
  <meta charset="utf-8">
  <meta name="viewport" content="width=device-width, initial-scale=1">
  <title>Which Pictures From Space</title>
  <meta name="description" content="Finds the cheapest mix of satellites that is likely to see your crops, floods or roads through the cloud.">
  %SCRIPTS%
  %STYLES%
</head>
<body></body>
</html>
