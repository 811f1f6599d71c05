import icons { Icon }
import ../rules/evening { Status }
import ../rules/stalls { Dish, Stall }
import ../words
import ./figures { Cat, Person }
import ./layout { At }

pub table color_of(dish: Dish) -> Literal {
  :coffee  => "#c08552"
  :juice   => "#6fbf4f"
  :soup    => "#e8a820"
  :pizza   => "#e8629c"
  :skewers => "#ee5a44"
  :seafood => "#4a9cf0"
}

pub table icon_of(dish: Dish) -> icons.Drawing {
  :coffee  => icons.coffee
  :juice   => icons.cup_soda
  :soup    => icons.soup
  :pizza   => icons.pizza
  :skewers => icons.flame
  :seafood => icons.fish
}

pub view StallPicture(stall: Stall, status: Status) {
  <At point={stall.point()}>
    <g class="stall {status.name}" data-stall={stall.name} style.color={color_of(stall.dish)}>
      <title>{stall.dish.label}</title>
      <rect class="inside" x="-41" y="-26" width="82" height="40"/>
      <g transform="translate(-17 3)">
        // The market's cats take over any counter that has gone dark.
        if status.is_losing_trade() { <Cat/> }
        if status == :trading { <Person variety={Int(stall.post)}/> }
      </g>
      <g class="dish" transform="translate(4 -12)"><Icon name={icon_of(stall.dish)}/></g>
      <Awning/>
      <text class="name" y="-39">{stall.name}</text>
      <rect class="counter" x="-47" y="13" width="94" height="38" rx="5"/>
      <text class="draw" y="30">{words.kilowatts(stall.dish.watts)}</text>
      <text class="hours" y="45">{words.hours(stall)}</text>
    </g>
  </At>
}

view Awning() {
  <g class="awning">
    for stripe in 0..7 {
      top = stripe * 12 - 42
      hem = stripe * 14 - 49
      <path
        d="M{top} -35L{hem} -22a7 6 0 0 0 14 0L{top + 12} -35Z"
        fill={if stripe % 2 == 0 { "currentColor" } else { "#fff3dc" }}
      />
    }
  </g>
}
