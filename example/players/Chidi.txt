# Chidi has just joined, and starts from nothing.
