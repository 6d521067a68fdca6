// What is left of the desks and forms that have been deleted.
