
2904411496 13435 21 2 4622
