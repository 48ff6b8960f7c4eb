expect words(:docking_later(:back), :empty)
  == "It will dock next time round. To dock now, tap Back ←"

expect words(:receding(target: 1, is_ahead: false), :empty)
  == "This orbit is lower and faster, so you'd run away from B. Try Forward → instead."
