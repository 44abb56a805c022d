kind,subject_type,subject,target,from,until
grant,person,Ann,create-vendors,2024-05-01,2024-06-15
