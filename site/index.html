<!doctype html>
<html lang="en">
<head>
  <meta charset="utf-8">
  <meta name="viewport" content="width=device-width, initial-scale=1">
  <title>Now Both Shoes Are Stuck</title>
  <meta name="description" content="Throw your belongings into a tree to knock down a shoe. Each of them can get stuck too.">
  %SCRIPTS%
  %STYLES%
</head>
<body></body>
</html>
