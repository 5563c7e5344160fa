# Book Rights Still Free

A server that works out which territories, languages, formats and years remain unsold for a book.
