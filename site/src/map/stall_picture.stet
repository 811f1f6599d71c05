import icons { Icon }
import ../rules/evening { Status }
import ../rules/stalls { Dish, Stall }
import ../words
import ./figures { Cat, Person }
import ./layout { At }

pub table color_of(dish: Dish) -> Literal {
  :coffee  => "#c08552"
  :juice   => "#6fbf4f"
  :soup    => "#e8a820"
  :pizza   => "#e8629c"
  :skewers => "#ee5a44"
  :seafood => "#4a9cf0"
}

pub table icon_of(dish: Dish) -> icons.Drawing {
  :coffee  => icons.coffee
  :juice   => icons.cup_soda
  :soup    => icons.soup
  :pizza   => icons.pizza
  :skewers => icons.flame
  :seafood => icons.fish
}

// A lowered name is on a board across the awning, out of the way of a trace's figures.
pub view StallPicture(stall: Stall, status: Status, is_name_lowered: Bool) {
  <At point={stall.point()}>
    <g class="stall {status.name}" data-stall={stall.name} style.color={color_of(stall.dish)}>
      <title>{stall.dish.label}</title>
      <rect class="inside" x="-41" y="-26" width="82" height="40"/>
      <g transform="translate(-17 3)">
        // The market's cats take over any counter that has gone dark.
        if status.is_losing_trade() { <Cat/> }
        if status == :trading { <Person variety={Int(stall.post)}/> }
      </g>
      <g class="dish" transform="translate(4 -12)"><Icon name={icon_of(stall.dish)}/></g>
      <Awning/>
      if is_name_lowered {
        <rect class="signboard" x="-35" y="-29" width="70" height="20" rx="4"/>
      }
      <text class="name" y={if is_name_lowered { -14 } else { -39 }}>
        {stall.name}
      </text>
      <rect class="counter" x="-47" y="13" width="94" height="38" rx="5"/>
      <text class="draw" y="30">{words.kilowatts(stall.dish.watts)}</text>
      <text class="hours" y="45">{words.hours(stall)}</text>
    </g>
  </At>
}

view Awning() {
  <g class="awning">
    for stripe in 0..7 {
      top = stripe * 12 - 42
      hem = stripe * 14 - 49
      <path
        d="M{top} -35L{hem} -22a7 6 0 0 0 14 0L{top + 12} -35Z"
        fill={if stripe % 2 == 0 { "currentColor" } else { "#fff3dc" }}
      />
    }
  </g>
}
