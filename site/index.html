<!doctype html>
<html lang="en">
<head>
  <meta charset="utf-8">
  <meta name="viewport" content="width=device-width, initial-scale=1">
  <title>Kindly Resend Page Two</title>
  <meta name="description" content="A puzzle game. Head office has deleted your branch. Prove by fax that it still exists.">
  %SCRIPTS%
  %STYLES%
</head>
<body></body>
</html>
