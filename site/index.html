<!doctype html>
<html lang="en">
<head>
  <meta charset="utf-8">
  <meta name="viewport" content="width=device-width, initial-scale=1">
  <title>To the Tall Miss Ward</title>
  <meta name="description" content="Sort vaguely addressed letters on a mail train, where a wrong delivery can begin a better correspondence than the right one.">
  <link rel="icon" href="/icon.svg">
  %SCRIPTS%
  %STYLES%
</head>
<body></body>
</html>
