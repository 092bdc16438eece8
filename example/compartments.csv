site,compartment,size
Station,S1,S
Station,S2,S
Station,S3,S
Station,S4,S
Station,L1,L
Station,L2,L
Library,S1,S
Library,S2,S
Library,S3,S
Library,S4,S
Library,L1,L
Library,L2,L
Kiosk,L1,L
