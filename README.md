# Joining Two Workspaces

A team messaging service, on Postgres, that can fold one workspace into another.
