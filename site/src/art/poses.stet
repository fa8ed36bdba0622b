// How each streak shows in someone's arms and face.
import ../rules/parts { Streak }

// These are for a grown body, whose feet are at 0 and whose shoulders are at -121. Each arm's x
// is measured outward, so the same arm can go on either side.
pub table Arm | elbow_x: Int | elbow_y: Int | hand_x: Int | hand_y: Int {
  hanging     | 25           | -96          | 26          | -70
  on_hip      | 35           | -99          | 19          | -81
  folded      | 25           | -96          | -13         | -101
  half_raised | 27           | -97          | 33          | -117
  clasped     | 23           | -98          | 4           | -80
  aloft       | 34           | -142         | 39          | -170
  on_heart    | 26           | -96          | -2          | -110
  flung       | 32           | -103         | 45          | -123
  at_chin     | 23           | -99          | 9           | -127
}

pub table arms(streak: Streak?) -> (Arm, Arm) {
  some(:dutiful)    => (:on_hip, :on_hip)
  some(:blamed)     => (:folded, :folded)
  some(:overlooked) => (:hanging, :half_raised)
  some(:babied)     => (:clasped, :clasped)
  some(:daring)     => (:on_hip, :aloft)
  some(:tender)     => (:hanging, :on_heart)
  some(:funny)      => (:flung, :flung)
  some(:curious)    => (:folded, :at_chin)
  none              => (:hanging, :hanging)
}

// A closed eye is a thin line, so it's drawn with the brows.
pub table brows(streak: Streak?) -> Literal {
  some(:dutiful)    => "M-11-4h7M4-4h7M-9 4.5q2 1 4 0M5 4.5q2 1 4 0"
  some(:blamed)     => "M-11-5l7 2M4-3l7-2"
  some(:overlooked) => "M-11-3l6-3M5-6l6 3"
  some(:babied)     => "M-10-5q3-3 6-2M4-7q3-1 6 2"
  some(:daring)     => "M-11-6l7 1M4-5l7-2"
  some(:tender)     => "M-10 0q3 4 6 0M4 0q3 4 6 0"
  some(:funny)      => "M-10-6q3-2 6 0M4 1q3-4 7 0"
  some(:curious)    => "M-10-5h6M4-7q3-3 7 0"
  none              => "M-10-5h6M4-5h6"
}

pub table eyes(streak: Streak?) -> Literal {
  some(:dutiful)    => "M-7 0v1M7 0v1"
  some(:blamed)     => "M-9 1v1M5 1v1"
  some(:overlooked) => "M-7 1v1M7 1v1"
  some(:babied)     => "M-7-1v2M7-1v2"
  some(:daring)     => "M-7 0v1M7 0v1"
  some(:tender)     => ""
  some(:funny)      => "M-7 0v1"
  some(:curious)    => "M-5-1v1M9-1v1"
  none              => "M-7 0v1M7 0v1"
}

pub table mouth(streak: Streak?) -> Literal {
  some(:dutiful)    => "M-4 11h8"
  some(:blamed)     => "M-4 12q4-3 8 0q-4-3-8 0"
  some(:overlooked) => "M-2 11h4"
  some(:babied)     => "M-1.8 11a1.8 2 0 1 0 3.6 0a1.8 2 0 1 0-3.6 0"
  some(:daring)     => "M-6 9q7 6 13-2q-6 3-13 2"
  some(:tender)     => "M-5 9q5 5 10 0q-5 5-10 0"
  some(:funny)      => "M-6 8q6 11 12 0z"
  some(:curious)    => "M-2 11q4 2 7-2q-3 4-7 2"
  none              => "M-4 10q4 3 8 0q-4 3-8 0"
}
