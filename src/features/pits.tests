// The pits that tests share, as the keys that record them in a new file.

// A 100 cm pit, with 30 cm of rounded grains, a 1 cm crust and then depth hoar.
pub const three_layers = "100\ra\r30\rrg\rp\ra\r1\rIF\ri\ra\r\rdh\r4f\r"

// Steep from the surface down to 30 cm, and gentle from there to 90 cm.
pub const four_temperatures = "2a0\r-20\ra90\r-12\ra10\r-17.5\ra30\r-15.5\r"

// One inside the top layer, and one through the crust.
pub const two_samples = "3a10\r3\r100\r30\ra29\r\r\r50\r"

// Its third sample is beside the first.
pub const full_sheet = three_layers + four_temperatures + two_samples + "a10\r\r\r31\r"

// Layers 2 and 4 are crusts of 1 and 2.9 cm, layer 3 is just 3 cm, and layer 6 is 2 cm and blank.
// One sample is inside layer 1, and the other reaches from there to layer 3.
pub const crusted_pit =
  "60\ra\r20\rrg\rp\ra\r1\rif\ri\ra\r3\rfc\r4f\ra\r2.9\rmf\rk\ra\r31.1\rdh\rf\r"
    + "3a5\r3\r100\r35\ra19\r3\r100\r42\r"

// It's blank below 30 cm, and each of its two layers has a sample.
pub const half_described_pit = "100\ra\r30\rrg\rp\r3a10\r3\r100\r30\ra70\r\r\r20\r"
