# stalepad

Finds bytes that leave a program without ever being set, and proposes stores to clear them.
