// The drawings of animals' tracks.
import ../../share/wildlife { Spoor }

// Each outline is drawn in a square of 24.
table outline(spoor: Spoor) -> Literal {
  :hoof       => "M10.6 2C7 5 4.5 11 4.5 16.5c0 3.5 1.5 5.5 3.5 5.5 2.2 0 3-2 3-5 0-5 .4-10-.4-15zM13.4 2c3.6 3 6.1 9 6.1 14.5 0 3.5-1.5 5.5-3.5 5.5-2.2 0-3-2-3-5 0-5-.4-10 .4-15z"
  :round_hoof => "M12 2C6.5 2 3.5 6.5 3.5 12.5c0 4 1.3 8.5 3.7 8.5 2.3 0 2.8-8 4.8-10 2 2 2.5 10 4.8 10 2.4 0 3.7-4.5 3.7-8.5C20.5 6.5 17.5 2 12 2z"
  :paw        => "M12 11.5c-3 0-6.5 5-6.5 7.8 0 3.2 4 1.7 6.5 1.7s6.5 1.5 6.5-1.7c0-2.8-3.5-7.8-6.5-7.8zM8.8 2.5a2.3 3.4 0 1 0 .01 0zM15.2 2.5a2.3 3.4 0 1 0 .01 0zM3.6 8a2.1 3 0 1 0 .01 0zM20.4 8a2.1 3 0 1 0 .01 0z"
  :three_toes => "M12 1.5c-3 0-4.6 2-4.6 4.4 0 4.6 9.2 4.6 9.2 0 0-2.4-1.6-4.4-4.6-4.4zM4.2 6.8C1.6 7.2.4 10.4 1.3 13.4c.9 2.8 3.4 1.9 4.5-1 1-2.7.8-6-1.6-5.6zM19.8 6.8c2.6.4 3.8 3.6 2.9 6.6-.9 2.8-3.4 1.9-4.5-1-1-2.7-.8-6 1.6-5.6zM12 10.8c-3.6 0-6.6 4-6.6 7.6 0 4.6 4.6 4.4 6.6 3.2 2 1.2 6.6 1.4 6.6-3.2 0-3.6-3-7.6-6.6-7.6z"
  :pad        => "M12 6.8a7.8 7.8 0 1 0 .01 0zM9.3 1.8a2.2 1.9 0 1 0 .01 0zM14.7 1.8a2.2 1.9 0 1 0 .01 0zM4.2 4.8a1.8 1.9 0 1 0 .01 0zM19.8 4.8a1.8 1.9 0 1 0 .01 0z"
  :claw       => "M12 1l1.7 12.5L22 6l-8.3 11.5L12 23l-1.7-5.5L2 6l8.3 7.5z"
}

pub view Track(spoor: Spoor) {
  <svg class="track" viewBox="0 0 24 24" aria-hidden="true"><path d={outline(spoor)}/></svg>
}

// A species' track on a colored disc.
pub view Emblem(spoor: Spoor) {
  <span class="emblem spoor-{spoor.name}"><Track spoor={spoor}/></span>
}
