<!doctype html>
<html lang="en">
<head>
  <meta charset="utf-8">
  <meta name="viewport" content="width=device-width, initial-scale=1">
  <title>The Seventeen Year Investment</title>
  <meta name="description" content="Grow a cicada dynasty, and hear its centuries as a chorus.">
  %SCRIPTS%
  %STYLES%
</head>
<body></body>
</html>
