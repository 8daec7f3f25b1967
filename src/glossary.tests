import server/scenarios { anonymous }
import ./agency { in_a_circle }
import ./main { play }

test "the glossary has each answer, and none for an unsettled circle" with scenarios {
  play(() => {
    team = in_a_circle()
    team.log(team.ann, "cart", "basket")
    expect team.bo.get("/glossary.csv").body.lines()[1..] == [
      "Acme,English,log in,wait for a ruling,,",
      "Acme,English,sign in,wait for a ruling,,",
      "Acme,English,basket,keep,basket,",
      "Acme,English,cart,replace,basket,",
    ]
    expect anonymous().get("/glossary.csv").status() == 401
  })
}
