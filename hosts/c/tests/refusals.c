// Bad designs and scenarios.
#include "helpers.h"

static void test_bad_input_is_explained(const plasma_Machine *machine) {
  Tokamak tokamak = standard_tokamak();
  tokamak.coils[LOWER_CONTROL].center.r = 1;
  plasma_Problem problem = refusal_of(design_of(&tokamak));
  EXPECT_PROBLEM(problem, coil_in_path, LOWER_CONTROL);
  expect_explanation(problem, "the ring could run into coil 3 before it reached the wall");
  EXPECT(failure_of(machine, (plasma_Scenario){0}, do_nothing, NULL).kind == plasma_Problem_bad_timing);
}

int main(void) {
  plasma_Machine machine = standard_machine();
  test_bad_input_is_explained(&machine);
  plasma_drop_Machine(&machine);
}
