hardcover | hardback
paperback
large print
ebook | e-book
audio | audiobook
serial
graphic novel
film
television | TV
stage
print = hardcover, paperback, large print
