<!doctype html>
<html lang="en">
<head>
  <meta charset="utf-8">
  <meta name="viewport" content="width=device-width, initial-scale=1">
  <title>Deadline Night</title>
  <meta name="description" content="Run an automatic grader through the last hours before a deadline.">
  %SCRIPTS%
  %STYLES%
</head>
<body></body>
</html>
