import ./sheet { Mistake }

test "a layout has the place of each needed column, and counts the others" {
  expect Layout.of("Al2O3,rock,MgO,SiO2, Fe,\"Ni\",moisture,wet_kg,level,rock")
    == Layout { width: 10, level: 8, wet_kg: 7, moisture: 6, assays: [5, 4, 3, 2, 0] }
}

test "each needed column has to be there once" {
  expect Layout.of("level,wet_kg,moisture,ni,fe,sio2,mgo") fails Mistake {
    message: "there's no column named al2o3",
  }

  expect Layout.of("level,wet_kg,moisture,ni,fe,sio2,mgo,al2o3,NI") fails Mistake {
    message: "there's more than one column named ni",
  }
}
