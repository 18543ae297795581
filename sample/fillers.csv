word
a
am
an
and
at
by
for
from
he
her
his
i
in
is
it
my
of
on
our
she
the
their
they
to
we
with
work
worker
workers
works
