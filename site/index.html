<!doctype html>
<html lang="en">
<head>
  <meta charset="utf-8">
  <meta name="viewport" content="width=device-width, initial-scale=1">
  <title>Books in Transit</title>
  <meta name="description" content="Watch a county library's copies travel between its branches, and find a plan that leaves them unread for less time.">
  %SCRIPTS%
  %STYLES%
</head>
<body></body>
</html>
