// What someone sees between joining and being given a role.
import ../../src/account

pub view NoRoleYet() {
  live has_coordinator = Server.account.has_coordinator()

  <div class="card stack dead-end">
    <h1>"Thank you for joining"</h1>
    <p>"A coordinator has to let you in first. This page will open by itself when they have."</p>
    if @has_coordinator == false {
      <p class="alert warning">
        "This site has no coordinator yet. Whoever runs it adds one by starting the server with ADMIN_EMAIL and ADMIN_PASSWORD."
      </p>
    }
  </div>
}
