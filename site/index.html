<!doctype html>
<html lang="en">
<head>
  <meta charset="utf-8">
  <meta name="viewport" content="width=device-width, initial-scale=1">
  <title>Down Is Where You Read</title>
  <meta name="description" content="A word puzzle in which each word you read turns gravity its way. Get the sleeping cat out of the front door.">
  <link rel="icon" href="/icon.svg">
  %SCRIPTS%
  %STYLES%
</head>
<body></body>
</html>
