<!doctype html>
<html lang="en-GB">
<head>
  <meta charset="utf-8">
  <meta name="viewport" content="width=device-width, initial-scale=1">
  <meta name="description" content="Work out index linked rent reviews, with their caps and notice periods, and find what was overpaid or underpaid.">
  <title>Index Linked Rent Reviews</title>
  %SCRIPTS%
  %STYLES%
</head>
<body></body>
</html>
