site,compartment,from,to
Library,L2,,2026-03-06
Station,S1,2026-03-03 08:00,2026-03-09 07:00
Station,,2026-03-07,2026-03-07
