# shirtcode

A library for C programs that writes job codes as Code 128 barcodes, and reads scans of them back.
