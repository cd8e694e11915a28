<!doctype html>
<html lang="en">
<head>
  <meta charset="utf-8">
  <meta name="viewport" content="width=device-width, initial-scale=1">
  <title>Sliding a Search Word</title>
  <meta name="description" content="Watch Knuth-Morris-Pratt and Boyer-Moore-Horspool beside a plain search, and see why each jump is safe.">
  <link rel="icon" href="/icon.svg">
  %SCRIPTS%
  %STYLES%
</head>
<body></body>
</html>
