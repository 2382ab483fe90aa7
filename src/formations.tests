// Formations that several tests start from, as `drawn` reads them.

pub const home = "G3v B3v / B4> . . G2< / G4> . . B2< / B1^ G1^"
pub const lines = "G4v B4v G3v B3v / B1^ G1^ B2^ G2^"
pub const eight_chain = "G4v B4v / B1^ G1^ / G3v B3v / B2^ G2^"
pub const double_pass_thru = "G4v B4v / G3v B3v / B1^ G1^ / B2^ G2^"
pub const quarter_tag = "B4v G4v / G1^ B3v G3^ B1v / G2^ B2^"
pub const right_waves = "B1^ G4v G1^ B4v / B2^ G3v G2^ B3v"
pub const left_waves = "G4v B1^ B4v G1^ / G3v B2^ B3v G2^"
pub const right_diamonds = "B1> . B2> / G1^ G2v G4^ G3v / B4< . B3<"
pub const right_two_faced = "B1^ G1^ G4v B4v / B2^ G2^ G3v B3v"
pub const left_two_faced = "G4v B4v B1^ G1^ / G3v B3v B2^ G2^"
