# framer
Frames messages for a pottery kiln's serial lead, by a checksum and consistent-overhead byte stuffing (COBS).
