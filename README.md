# Typing Load Diary

An HTTP service that totals hand effort from the key counts of several computers.
