<!doctype html>
<html lang="en">
<head>
  <meta charset="utf-8">
  <meta name="viewport" content="width=device-width, initial-scale=1">
  <title>Sparse Matrix Structure</title>
  <meta name="description" content="Drop in a sparse matrix to see its blocks, and the zeros that make it singular.">
  %SCRIPTS%
  %STYLES%
</head>
<body></body>
</html>
