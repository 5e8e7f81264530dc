// The three sides of a case. The caseworker speaks for the office.

pub table Party | title: Str | phrase: Str {
  tenant        | "Tenant"   | "the tenant"
  landlord      | "Landlord" | "the landlord"
  office        | "Office"   | "the office"
}
