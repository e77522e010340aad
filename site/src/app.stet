import ./views/plan_view { PlanView }

view Page() {
  <main><PlanView/></main>
}
