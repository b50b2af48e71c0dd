zlib: confirmed by ann, bo, cy
embeds-path: mismatch: builds 3 and 4 differ
sorts-and-stamps: mismatch: builds 6 and 8 differ
racy: mismatch: builds 7 and 10 differ
