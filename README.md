# Marathon Course Table
A TCP server where organizers plan one marathon's course together.
