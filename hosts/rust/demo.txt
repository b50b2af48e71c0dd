zlib: confirmed by ann, bo, cy
embeds-path: mismatch, unexplained (builds 3 and 4)
sorts-and-stamps: mismatch, unexplained (builds 6 and 8)
racy: mismatch, suspects: Machine (builds 7 and 11)
