<!doctype html>
<html lang="en">
<head>
  <meta charset="utf-8">
  <meta name="viewport" content="width=device-width, initial-scale=1">
  <title>By the Ninth Balcony</title>
  <meta name="description" content="Draw a small mark on a balcony, and see what the neighbors make of it.">
  %SCRIPTS%
  %STYLES%
</head>
<body></body>
</html>
