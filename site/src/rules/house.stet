// The rest of the house, whose air comes into the kitchen.

// Where the "Room" slider stands, in whole degrees. The house's air is that warm, and the kitchen's
// own follows it over an hour or two.
pub type RoomSetting = Int where 15 <= it <= 30

pub const usual_room_setting: RoomSetting = 21
