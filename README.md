# Whole Furniture in the Container

Compares carton loading scans with a furniture order, and works out how many complete pieces each
shipping container really holds.
