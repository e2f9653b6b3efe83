<!doctype html>
<html lang="en">
<head>
  <meta charset="utf-8">
  <meta name="viewport" content="width=device-width, initial-scale=1">
  <title>Fair Shares of Bread</title>
  <meta name="description" content="Slice knobbly loaves by eye, and have every piece weighed in front of the customers.">
  %SCRIPTS%
  %STYLES%
</head>
<body></body>
</html>
