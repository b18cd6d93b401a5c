// Scenes about joining, and roles.
import server/scenarios { anonymous }
import ./client { enter, give_role, join_as, log_in_planner, with_server }

test "a newcomer sees nothing until a planner gives them a role" with scenarios {
  with_server(() => {
    planner = log_in_planner()
    ann = enter("/join", "ann")
    expect anonymous().get("/villages").status() == 401
    expect ann.get("/villages").status() == 403
    expect give_role(ann, "ann", "distributor").status() == 403
    expect give_role(join_as(planner, "bo", "crew"), "ann", "distributor").status() == 403

    expect give_role(planner, "ann", "distributor").status() == 204
    expect ann.get("/villages").status() == 200
    expect give_role(planner, "ann", "newcomer").status() == 204
    expect ann.get("/villages").status() == 403

    expect give_role(planner, "nobody", "crew").status() == 404
    expect give_role(planner, "meera", "crew").status() == 403
  })
}
