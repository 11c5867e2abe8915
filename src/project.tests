pub fn site_named(road: Project, name: Str) -> SiteId {
  SiteId.at(road.sites, road.sites.find_where(site => site.name == name) else panic("no such site"))
}
