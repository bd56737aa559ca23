"""Reads saved sheets back and checks them, for the scripts in test/ and slow/.

It knows the program's font and page layout, but has its own copies of them and its own geometry, so that one slip
can't change both sides of a check.
"""
