// Scenes just as this page and its earlier versions kept them. People's browsers hold text like
// this, so never edit one to make a test pass.

// Deal 1 at BLO. The player meant BLOOM, and picked BIRD while Ines was thinking.
pub const at_blo = `{"deal":1,"rules":"with_requests","steps":[{"pick":"BLOOM"},"play",{"pick":"BIRD"},"partner","partner"],"fingerprint":"b9a800e6942ac91a"}`

// Deal 1 at B. The player opened for BEAM, and has corrected that to BLOOM.
pub const corrected_opening = `{"deal":1,"rules":"with_requests","steps":[{"pick":"BEAM"},"play",{"correct":"BLOOM"}],"fingerprint":"6c810ec28ee684c9"}`

// The same scene once BLOOM is finished, with a blank as its second O.
pub const with_correction_and_blank = `{"deal":1,"rules":"with_requests","steps":[{"pick":"BEAM"},"play",{"correct":"BLOOM"},"partner","partner","blank","partner"],"fingerprint":"a5add07bf7d05c4c"}`

// The page kept these before there were corrections. In deal 1, the player opened for BEAM, and
// picked BLOOM before Ines answered.
pub const repicked_opening = `{"deal":1,"rules":"with_requests","steps":[{"pick":"BEAM"},"play",{"pick":"BLOOM"}],"fingerprint":"66adeac4f7f3c0ba"}`
pub const repicked_opening_without_requests = `{"deal":1,"rules":"original","steps":[{"pick":"BEAM"},"play",{"pick":"BLOOM"}],"fingerprint":"7f49fee61f1dda7e"}`
pub const repicked_and_finished = `{"deal":1,"rules":"with_requests","steps":[{"pick":"BEAM"},"play",{"pick":"BLOOM"},"partner","partner","hesitate","partner","partner"],"fingerprint":"8e5d9a9ed746106c"}`

// The page kept these before there were requests, so they name no rules. Both are deal 1 at BLO,
// and in the second the player picked BIRD while Ines was thinking.
pub const at_blo_before_requests = `{"deal":1,"steps":[{"pick":"BLOOM"},"play","partner","partner"],"fingerprint":"00871b9d76df2c44"}`
pub const repicked_before_requests = `{"deal":1,"steps":[{"pick":"BLOOM"},"play",{"pick":"BIRD"},"partner","partner"],"fingerprint":"488ae9d06d9a3d9e"}`

// This is from before requests too. It's deal 78, played to its end by taking the first offer, and
// its words have all three gestures that the deal now asks for.
pub const finished_before_requests = `{"deal":78,"steps":[{"pick":"ASTRAL"},"play","partner","partner",{"pick":"ASTRAL"},"play","partner","partner","hesitate","partner","partner",{"pick":"BLOOM"},"play","partner","partner","hesitate","partner","partner",{"pick":"DEAR"},"play","partner","partner",{"pick":"DEAR"},"play","partner","partner",{"pick":"BRIDE"},"play","partner","partner",{"pick":"ASTER"},"play","partner","partner",{"pick":"AGILE"},"play","partner","partner",{"pick":"AGILE"},"play","partner","partner",{"pick":"THORN"},"play","partner","partner",{"pick":"DAWN"},"play","partner","partner",{"pick":"DAWN"},"play"],"fingerprint":"de088c8c6f62ba65"}`
