kind,subject_type,subject,target,from,until
grant,group,Finance,approve-payments,,
deny,group,On leave,approve-payments,,
