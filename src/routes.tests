test "each copy goes into the slot that the one before it left" {
  route = each(all)
  for i in 1..route.legs.size { expect route.legs[i].to == route.legs[i - 1].from }
}
