# Olympiad Problem Trials

An HTTP service in which problem writers blindly test each other's language puzzles.
