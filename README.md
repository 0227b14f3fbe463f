# Overlapping Offices, Uncertain Dates

An HTTP service on Postgres that tells a newsroom whether an official sat on a company's board when their agency awarded it a contract, even if the sources only give a year, a month or a passing mention.
