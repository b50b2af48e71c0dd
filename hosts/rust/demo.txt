zlib: confirmed by ann, bo, cy
embeds-path: mismatch, suspects: Path (builds 3 and 11)
sorts-and-stamps: mismatch, suspects: Locale (builds 16 and 19), Date (builds 19 and 20)
racy: mismatch, unrepeatable (builds 14 and 17)
