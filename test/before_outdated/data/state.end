
864768596 9264 7 3 8227
06
