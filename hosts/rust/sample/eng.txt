I
a
big
is
more
the
want
