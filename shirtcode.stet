// Writes job codes as Code 128 barcodes for a label printer, and reads scans of them back.
